.guide { display: grid; gap: 0.9rem; width: 34rem }
header { display: flex; align-items: center; justify-content: space-between; margin: 0 }
ul { display: grid; gap: 0.25rem; margin: 0; padding: 0; list-style: none }
h3 { margin: 0 }
ol { margin: 0 }
ul li { margin: 0; padding-inline-start: 0.6rem; border-inline-start: 1.25rem solid var(--bright) }
.back { --bright: #3e5068 }
