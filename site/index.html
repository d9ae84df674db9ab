<!doctype html>
<html lang="en">
<head>
  <meta charset="utf-8">
  <meta name="viewport" content="width=device-width, initial-scale=1">
  <title>Shove an Ocean Plate</title>
  <meta name="description" content="Give a tectonic plate one push, and watch a hotspot stamp out islands for finches to follow.">
  <link rel="icon" href="/icon.svg">
  %SCRIPTS%
  %STYLES%
</head>
<body></body>
</html>
