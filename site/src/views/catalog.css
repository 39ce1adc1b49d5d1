small { display: block }
.spans { white-space: pre }
