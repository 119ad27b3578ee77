.alert { flex: 100%; margin: 0; }
