group
Seniors
Juniors
Sophomores
First years
