<!doctype html>
<html lang="en">
<head>
  <meta charset="utf-8">
  <meta name="viewport" content="width=device-width, initial-scale=1">
  <title>You Supply the Clues</title>
  <meta name="description" content="A locked-room mystery in which you choose what the detective finds, until your own clues have made somebody guilty.">
  %SCRIPTS%
  %STYLES%
</head>
<body></body>
</html>
