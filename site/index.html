<!doctype html>
<html lang="en">
<head>
  <meta charset="utf-8">
  <meta name="viewport" content="width=device-width, initial-scale=1">
  <title>Fish Cage Oxygen Planner</title>
  <meta name="description" content="See which sea bass cages get water that their neighbors have already depleted.">
  %SCRIPTS%
  %STYLES%
</head>
<body></body>
</html>
