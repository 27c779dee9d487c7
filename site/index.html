<!doctype html>
<html lang="en">
<head>
  <meta charset="utf-8">
  <meta name="viewport" content="width=device-width, initial-scale=1">
  <title>Winds Across the Pacific</title>
  <meta name="description" content="A puzzle: work out the winds of an ocean from the flights of the godwits that crossed it.">
  <meta name="theme-color" content="#081521">
  <link rel="icon" href="icon.svg">
  %SCRIPTS%
  %STYLES%
</head>
<body></body>
</html>
