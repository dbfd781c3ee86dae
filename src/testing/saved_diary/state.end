
2950621844 21667 31 2 5355
