<!doctype html>
<html lang="en">
<head>
  <meta charset="utf-8">
  <meta name="viewport" content="width=device-width, initial-scale=1">
  <title>Is This Building Watertight?</title>
  <meta name="description" content="Takes a building mesh apart into shells, holes and reversed faces, and links each defect to its lines in the file.">
  %SCRIPTS%
  %STYLES%
</head>
<body></body>
</html>
