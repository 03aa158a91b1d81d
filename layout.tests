expect number_for(1, 192) == 1_000_192
expect number_for(1, 256) == 1_000_256
expect number_for(1, 320) == 1_000_320
expect number_for(2, 256) == 2_000_256
expect layout_number % version_step == capacity
