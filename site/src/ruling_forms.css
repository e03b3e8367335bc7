.team-field :global(input) { width: 100% }
.team-field :global([role=option]) { white-space: normal; overflow-wrap: anywhere }
