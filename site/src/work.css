.alert { margin-top: 14px; }
