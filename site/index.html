<!doctype html>
<html lang="en" class="dark">
<head>
  <meta charset="utf-8">
  <meta name="viewport" content="width=device-width, initial-scale=1">
  <meta name="description" content="Poke holes in an attic roof, set out pans, and listen as they fill and tip.">
  <meta name="theme-color" content="#10141f">
  <title>Pans Under a Leaky Roof</title>
  <link rel="icon" href="/icon.svg">
  %SCRIPTS%
  %STYLES%
</head>
<body></body>
</html>
