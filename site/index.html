<!doctype html>
<html lang="en">
<head>
  <meta charset="utf-8">
  <meta name="viewport" content="width=device-width, initial-scale=1">
  <title>Home by Lamplight</title>
  <meta name="description" content="Lead children home at dusk by lighting streetlamps, before their suppers go cold.">
  <meta name="theme-color" content="#1d1b4b">
  <link rel="icon" href="/icon.svg">
  %SCRIPTS%
  %STYLES%
</head>
<body></body>
</html>
