.retry { font-weight: 600 }
