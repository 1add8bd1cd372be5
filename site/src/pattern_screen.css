.about { white-space: pre-line; overflow-wrap: anywhere }
.introduction { display: flex; flex-wrap: wrap; gap: 1.5rem 3rem; align-items: start; padding-block: .5rem }
.introduction > div { flex: 3 1 22rem }
.introduction > .card { flex: 1 1 16rem }
