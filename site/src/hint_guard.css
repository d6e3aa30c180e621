/* The cover can't be seen. It lies above the page, and below any Hint that has more to give. */
.cover { position: fixed; z-index: 1; width: 3.5rem; height: 3.5rem; translate: -50% -50% }
:global(.above-cover:enabled) { position: relative; z-index: 2 }
