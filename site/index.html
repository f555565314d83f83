<!doctype html>
<html lang="en">
<head>
  <meta charset="utf-8">
  <meta name="viewport" content="width=device-width, initial-scale=1">
  <title>Tie a Sugar Horse</title>
  <meta name="description" content="Draw a few threads across a bubble of warm sugar, and blow it into a horse.">
  <meta name="theme-color" content="#100e20">
  <link rel="icon" href="icon.svg">
  %SCRIPTS%
  %STYLES%
</head>
<body></body>
</html>
