<!doctype html>
<html lang="en">
<head>
  <meta charset="utf-8">
  <meta name="viewport" content="width=device-width, initial-scale=1">
  <meta name="description" content="Paint a river basin, and see where a wetland or a streamside strip helps most.">
  <title>Paint the Watershed</title>
  %SCRIPTS%
  %STYLES%
</head>
<body></body>
</html>
