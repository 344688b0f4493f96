<!doctype html>
<html lang="en">
<head>
  <meta charset="utf-8">
  <meta name="viewport" content="width=device-width, initial-scale=1">
  <meta name="description" content="Flick the tail of a pen stroke, and it grows until it bursts off the page.">
  <link rel="icon" href="/icon.svg">
  <title>The Runaway Flourish</title>
  %SCRIPTS%
  %STYLES%
</head>
<body></body>
</html>
