// A storage controller's command queue, which can be frozen and drained for a firmware swap.
