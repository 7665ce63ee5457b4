The Keeper's Daughter

On the night of the great
storm, Mara's father lay in
bed with a fever, and there
was nobody else to tend the light-
house. Mara pulled on his
heavy coat, lit a candle from
the kitchen stove, and climbed
the ninety iron stairs to the
top of the tower. The wind
howled in the railings like a
hungry dog.

Her grandfather had built the
tower with granite from the
northern quarry. It had taken
him eleven summers, and he
never tired of saying so. Mara
had heard the tale every
Christmas of her life.

The great lamp had gone out.
Her fingers were numb. Her
matches were damp. She struck
one after another until, at
last, a small flame caught the
wick and the beam swept across
the black water.

Far below, Mr. Okafor was
steering his fishing boat
straight toward the rocks.
"Turn back!" Mara shouted. He
could not hear her, but he saw
the light, and he threw all
his weight against the wheel.

By morning the sea was calm.
Mr. Okafor came to the door
with a basket of herring, and
found Mara asleep on the
bottom stair.
