<!doctype html>
<html lang="en">
<head>
  <meta charset="utf-8">
  <meta name="viewport" content="width=device-width, initial-scale=1">
  <meta name="description" content="Fly a moth up broken ribbons of scent to hear out a distant admirer.">
  <meta name="theme-color" content="#070b16">
  <title>An Answer on the Wind</title>
  %SCRIPTS%
  %STYLES%
</head>
<body></body>
</html>
