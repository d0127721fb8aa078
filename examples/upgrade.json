{
  "installed": ["kernel-1", "raid-1", "old-agent", "tls-1"],
  "wanted": ["kernel-3", "raid-2", "firmware", "tls-1"]
}
