.who { display: grid; padding-block: 0.25rem; overflow-wrap: anywhere }
.waiting small { white-space: normal }
