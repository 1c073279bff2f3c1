.paper-code { font: 600 1.5rem/1.4 ui-monospace, monospace; color: var(--foreground); user-select: all }
