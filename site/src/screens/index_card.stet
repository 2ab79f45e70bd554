import ../rules/memory { Grade }

// A paper card, with its prompt above the red line. Once it's graded, it takes that grade's color.
pub view IndexCard(prompt: Str, tag: Str, grade: Grade? = none, children: view()) {
  <article class="index-card" data-grade={grade?.name}>
    <div class="top">
      <span class="tag">{tag}</span>
      <h2 class="prompt" dir="auto">{prompt}</h2>
    </div>
    <div class="body">children()</div>
  </article>
}
