.gibbon {
  --fur: #8f9399;
  --skin: #f1dcc4;
  flex: none;
  width: var(--gibbon-width, 3.75rem);
  height: auto;
}

path { fill: white; stroke: #b9bcc2; stroke-linejoin: round }
