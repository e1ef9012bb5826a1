<!doctype html>
<html lang="en">
<head>
  <meta charset="utf-8">
  <meta name="viewport" content="width=device-width, initial-scale=1">
  <meta name="description" content="A logic puzzle. Call monkeys forward in pairs, and find the Monkey King's doubles.">
  <link rel="icon" href="/icon.svg">
  <title>Monkeys Judging Monkeys</title>
  %SCRIPTS%
  %STYLES%
</head>
<body></body>
</html>
