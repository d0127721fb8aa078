{
  "installed": ["kernel-1", "raid-1", "old-agent", "tls-1"],
  "get": ["kernel-3"],
  "drop": ["old-agent"]
}
