<!doctype html>
<html lang="en">
<head>
  <meta charset="utf-8">
  <meta name="viewport" content="width=device-width, initial-scale=1">
  <title>Ore Sent to Waste</title>
  <meta name="description" content="A mine dashboard that shows where valuable rock was dumped, and where worthless rock reached the mill.">
  %SCRIPTS%
  %STYLES%
</head>
<body></body>
</html>
