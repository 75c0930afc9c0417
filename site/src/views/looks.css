.portrait { flex: none; width: 46px; height: 46px; border-radius: 50%; background: #4b4070; }
