<!doctype html>
<html lang="en">
<head>
  <meta charset="utf-8">
  <meta name="viewport" content="width=device-width, initial-scale=1">
  <meta name="description" content="Set a dinghy race course that a mixed fleet can finish in time.">
  <link rel="icon" href="/icon.svg" type="image/svg+xml">
  <title>Dinghy Race Course Setter</title>
  %SCRIPTS%
  %STYLES%
</head>
<body></body>
</html>
