<!doctype html>
<html lang="en">
<head>
  <meta charset="utf-8">
  <meta name="viewport" content="width=device-width, initial-scale=1">
  <title>Leggy on the Windowsill</title>
  <meta name="description" content="A tile game of rival sunflower seedlings. Shade your rival, and it comes shooting up past you.">
  <link rel="icon" href="/icon.svg">
  %SCRIPTS%
  %STYLES%
</head>
<body></body>
</html>
