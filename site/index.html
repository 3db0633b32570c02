<!doctype html>
<html lang="en">
<head>
  <meta charset="utf-8">
  <meta name="viewport" content="width=device-width, initial-scale=1">
  <title>Finish the Fairy Ring</title>
  <meta name="description" content="Pick out a broken circle of mushrooms, and complete it in one freehand stroke.">
  <meta name="theme-color" content="#0a141b">
  <link rel="icon" href="/icon.svg">
  %SCRIPTS%
  %STYLES%
</head>
<body></body>
</html>
