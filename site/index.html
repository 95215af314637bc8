<!doctype html>
<html lang="en">
<head>
  <meta charset="utf-8">
  <meta name="viewport" content="width=device-width, initial-scale=1">
  <title>Make Way for the Melody</title>
  <meta name="description" content="Backing loops fold out of a lead tune’s path like market awnings before a train.">
  %SCRIPTS%
  %STYLES%
</head>
<body></body>
</html>
