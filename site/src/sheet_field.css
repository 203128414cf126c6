textarea { min-height: 9rem; max-height: 16rem; white-space: pre; font-family: ui-monospace, monospace; font-size: 0.8125rem }
