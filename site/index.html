<!doctype html>
<html lang="en">
<head>
  <meta charset="utf-8">
  <meta name="viewport" content="width=device-width, initial-scale=1">
  <meta name="description" content="Press, roll and wring an endless supply of packing bubbles.">
  <meta name="theme-color" content="#0d4f57">
  <link rel="icon" href="/bubble.svg">
  <title>A Sheet of Packing Bubbles</title>
  %SCRIPTS%
  %STYLES%
</head>
<body></body>
</html>
