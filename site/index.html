<!doctype html>
<html lang="en">
<head>
  <meta charset="utf-8">
  <meta name="viewport" content="width=device-width, initial-scale=1">
  <title>Markups Through the Group</title>
  <meta name="description" content="A product cost sheet that follows goods through related companies, and separates real outside costs from the group’s own markups.">
  %SCRIPTS%
  %STYLES%
</head>
<body></body>
</html>
