<!doctype html>
<html lang="en">
<head>
  <meta charset="utf-8">
  <meta name="viewport" content="width=device-width, initial-scale=1">
  <meta name="description" content="Lay out underwater receivers on an estuary chart, and see the route that a tagged fish could still take to sea unheard.">
  <title>Listening Gate Planner</title>
  %SCRIPTS%
  %STYLES%
</head>
<body></body>
</html>
