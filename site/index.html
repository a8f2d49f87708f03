<!doctype html>
<html lang="en">
<head>
  <meta charset="utf-8">
  <meta name="viewport" content="width=device-width, initial-scale=1">
  <title>Wedges of Light</title>
  <meta name="description" content="Swivel a few narrow floodlights until no corner of a blacked-out city stays dark.">
  <meta name="theme-color" content="#0a0e1c">
  <link rel="icon" href="/icon.svg">
  %SCRIPTS%
  %STYLES%
</head>
<body></body>
</html>
