<!doctype html>
<html lang="en">
<head>
  <meta charset="utf-8">
  <meta name="viewport" content="width=device-width, initial-scale=1">
  <title>Please Stop Replying All</title>
  <meta name="description" content="A one-button game. Pause an office's mail at the right moments, and end a reply-all storm about a missing mug.">
  <link rel="icon" href="/mug.svg">
  %SCRIPTS%
  %STYLES%
</head>
<body></body>
</html>
