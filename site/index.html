<!doctype html>
<html lang="en">
<head>
  <meta charset="utf-8">
  <meta name="viewport" content="width=device-width, initial-scale=1">
  <title>Holes in the Harvester Belt</title>
  <meta name="description" content="A logic puzzle. Number the holes in a potato grader from what landed in each bin.">
  <link rel="icon" href="potato.svg">
  %SCRIPTS%
  %STYLES%
</head>
<body></body>
</html>
