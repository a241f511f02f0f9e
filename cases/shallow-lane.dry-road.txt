Shallow Lane
Levels and lengths are in ft, flows in cfs, speeds in ft/s.

No recommendation: no pipe in the catalog fits under the road.

No recommendation for a dry road.

Left out: 24 in concrete is too tall to have its cover under the road.
