<!doctype html>
<html lang="en">
<head>
  <meta charset="utf-8">
  <meta name="viewport" content="width=device-width, initial-scale=1">
  <title>Household Language Questionnaire</title>
  <meta name="description" content="A census questionnaire that accepts language names as people write them.">
  %SCRIPTS%
  %STYLES%
</head>
<body></body>
</html>
