mark { padding: 0; border-radius: 0; background: light-dark(#ffe49a, #6b5312); box-shadow: 0 2px 0 var(--warning-mark); color: inherit }
