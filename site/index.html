<!doctype html>
<html lang="en">
<head>
  <meta charset="utf-8">
  <meta name="viewport" content="width=device-width, initial-scale=1">
  <meta name="description" content="A game of overloaded branches. Throw your odd shoes into a tree to shake a matching pair loose, and leave your rival's stuck.">
  <link rel="icon" href="/icon.svg">
  <title>Both Shoes Up the Tree</title>
  %SCRIPTS%
  %STYLES%
</head>
<body></body>
</html>
