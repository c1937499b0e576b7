[Unit]
Description=Building commands around the prayer timetable
Wants=time-sync.target
After=time-sync.target

[Service]
ExecStart=/usr/local/bin/miqat serve /etc/miqat/rules.json /etc/miqat/timetable.csv --state /var/lib/miqat
User=miqat
# Members of this group may use the socket.
Group=mosque-staff
RuntimeDirectory=miqat
StateDirectory=miqat
Restart=always
RestartSec=5

[Install]
WantedBy=multi-user.target
