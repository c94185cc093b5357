<!doctype html>
<html lang="en">
<head>
  <meta charset="utf-8">
  <meta name="viewport" content="width=device-width, initial-scale=1">
  <title>Name That Screw Thread</title>
  <meta name="description" content="Identify an unknown bolt with the tools and nuts at hand, and see which near matches would strip.">
  %SCRIPTS%
  %STYLES%
</head>
<body></body>
</html>
