<!doctype html>
<html lang="en">
<head>
  <meta charset="utf-8">
  <meta name="viewport" content="width=device-width, initial-scale=1">
  <title>Radio Link Clearance</title>
  <meta name="description" content="See whether a microwave beam and its Fresnel zone clear the ground, and find the cheapest antenna heights.">
  %SCRIPTS%
  %STYLES%
</head>
<body></body>
</html>
