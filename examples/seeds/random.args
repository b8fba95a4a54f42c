random --seed 906 --clients 2 --steps 25 --retries 60
