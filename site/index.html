<!doctype html>
<html lang="en">
<head>
  <meta charset="utf-8">
  <meta name="viewport" content="width=device-width, initial-scale=1">
  <meta name="description" content="A logic puzzle. Work out how jumpy each tube worm is from who vanished when one was touched.">
  <meta name="theme-color" content="#04202b">
  <link rel="icon" href="/icon.svg">
  <title>The Shyest Tube Worms</title>
  %SCRIPTS%
  %STYLES%
</head>
<body></body>
</html>
