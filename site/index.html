<!doctype html>
<html lang="en">
<head>
  <meta charset="utf-8">
  <meta name="viewport" content="width=device-width, initial-scale=1">
  <title>Vocabulary Without the Backlog</title>
  <meta name="description" content="Vocabulary cards that tell a typo from a mixed-up word, and spread an overdue pile over the days ahead.">
  <link rel="icon" href="/icon.svg">
  %SCRIPTS%
  %STYLES%
</head>
<body></body>
</html>
