<!doctype html>
<html lang="en">
<head>
  <meta charset="utf-8">
  <meta name="viewport" content="width=device-width, initial-scale=1">
  <title>Radio Rotation Shares</title>
  <meta name="description" content="Divide a radio station’s hour among hits, new songs and oldies, and see who keeps hearing the same ones.">
  <link rel="icon" href="/icon.svg">
  %SCRIPTS%
  %STYLES%
</head>
<body></body>
</html>
