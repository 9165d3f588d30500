<!doctype html>
<html lang="en">
<head>
  <meta charset="utf-8">
  <meta name="viewport" content="width=device-width, initial-scale=1">
  <title>Air Sensor Rotation</title>
  <meta name="description" content="Plan how a few air sensors move among many neighborhoods, and keep each one traceable to a reference monitor.">
  %SCRIPTS%
  %STYLES%
</head>
<body></body>
</html>
