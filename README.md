# drain
A storage controller's command queue, which C firmware can freeze and drain for a firmware swap.
