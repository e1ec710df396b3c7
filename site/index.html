<!doctype html>
<html lang="en">
<head>
  <meta charset="utf-8">
  <meta name="viewport" content="width=device-width, initial-scale=1">
  <title>What the Phoenix Keeps</title>
  <meta name="description" content="Raise one phoenix through many lives, and build each funeral nest to carry a few memories through the fire.">
  <meta name="theme-color" content="#140f24">
  <link rel="icon" href="/icon.svg">
  %SCRIPTS%
  %STYLES%
</head>
<body></body>
</html>
