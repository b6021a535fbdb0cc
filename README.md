# pointwarp
Warps evenly spread points onto an editable grid of weights, keeping their even spacing.
