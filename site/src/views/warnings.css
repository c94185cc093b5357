.alert { display: block }
.alert ul { margin: 0.35rem 0 0; padding-inline-start: 1.1rem }
