.carried { max-width: none; overflow-wrap: anywhere }
.meeting { display: grid; min-width: 0; overflow-wrap: anywhere }
