The Keeper's Daughter

There is a big storm tonight.
Mara's father is sick in bed.
Nobody can look after the lighthouse.
Mara puts on his coat.
She lights a candle.
She climbs the stairs to the top.
The lamp is out.
Her fingers are cold and her matches are damp.
At last she gets a small flame.
The beam shines on the water.
A beam is a line of light.
Mr. Okafor is in his fishing boat.
He is going toward the rocks.
Mara shouts, "Turn back!"
He sees the light and turns the wheel.
In the morning the sea is calm.
Mr. Okafor brings a basket of fish.
Mara is asleep on the stairs.
