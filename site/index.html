<!doctype html>
<html lang="en">
<head>
  <meta charset="utf-8">
  <meta name="viewport" content="width=device-width, initial-scale=1">
  <meta name="description" content="Fit numbered balloons into the gaps of a great round net, and watch it rise.">
  <meta name="theme-color" content="#1b1f4b">
  <title>A Sky Full of Balloons</title>
  <link rel="icon" href="/icon.svg">
  %SCRIPTS%
  %STYLES%
</head>
<body></body>
</html>
