.voe { --deep: #17324d; --mid: #35678c; --pale: #a9c8d8; --accent: #e3a83b }
.moorit { --deep: #43291a; --mid: #7d5335; --pale: #d3b894; --accent: #e08a3c }
.heather { --deep: #3b2547; --mid: #74497e; --pale: #d3b0d0; --accent: #b3c46a }
.shaela { --deep: #2b2d30; --mid: #5d6166; --pale: #bfc1c0; --accent: #e0705a }
.madder { --deep: #591c1c; --mid: #a0382c; --pale: #eab897; --accent: #f0c24b }
.moss { --deep: #23382a; --mid: #4f6f42; --pale: #c3cf9c; --accent: #eda145 }

.swatch { display: block; width: 100%; height: var(--swatch-height, 7.5rem); background: color-mix(in srgb, var(--deep) 75%, black) }
.motifs { position: absolute; width: 0; height: 0 }
.ground { fill: var(--deep) }
.motif { fill: var(--pale) }
:is(.edge, .inner, .middle) .ground { fill: var(--mid) }
.inner .motif { fill: #f5efe2 }
:is(.edge, .middle) .motif { fill: var(--accent) }

@media print { .swatch { display: none } }
