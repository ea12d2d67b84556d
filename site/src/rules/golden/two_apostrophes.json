{"building":"Elm House","register":{"apartments":[{"label":"101","owner":"Zoe Quinn","share":10},{"label":"102","owner":"Sean O'Neil","share":20},{"label":"121","owner":"Dov Stern","share":30},{"label":"201","owner":"Ben Cole","share":15},{"label":"202","owner":"Eva Holm","share":20},{"label":"B12","owner":"Lia D’Amico","share":5}]},"bylaws":{"quorum":{"comparison":"more_than","numerator":1,"denominator":2},"majorities":[{"name":"Simple majority","threshold":{"comparison":"more_than","numerator":1,"denominator":2},"base":"cast"},{"name":"Two thirds","threshold":{"comparison":"at_least","numerator":2,"denominator":3},"base":"represented"},{"name":"Absolute majority","threshold":{"comparison":"more_than","numerator":1,"denominator":2},"base":"building"},{"name":"Unanimity","threshold":{"comparison":"at_least","numerator":1,"denominator":1},"base":"building"}],"allows_substitutes":true},"room":{"present":["Ben Cole","Sean O'Neil"],"slips":{"Dov Stern":{"proxy":"Sean O’Neil"}}},"closed_votes":[],"journal":[{"at":"2027-03-01T09:00:00.000252Z","text":"Ben Cole arrived"},{"at":"2027-03-01T09:00:00.000252Z","text":"Sean O'Neil arrived"},{"at":"2027-03-01T09:00:00.000252Z","text":"Dov Stern named Sean O’Neil as proxy"}]}
