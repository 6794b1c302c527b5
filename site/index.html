<!doctype html>
<html lang="en">
<head>
  <meta charset="utf-8">
  <meta name="viewport" content="width=device-width, initial-scale=1">
  <title>Save This Offcut</title>
  <meta name="description" content="A keep-or-burn queue that tries a carpenter’s leftover boards against the kitchens he is quoting.">
  <link rel="icon" href="/icon.svg">
  %SCRIPTS%
  %STYLES%
</head>
<body></body>
</html>
