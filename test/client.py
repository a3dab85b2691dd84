"""What the scripts share: a way to start the built server, and a client for it."""
import os
import socket
import subprocess

PORT = int(os.environ["PORT"])


def start_server(data, memory=None, files=None, log=None):
    """Returns the process once it's listening. `memory` and `files` limit what it may hold."""
    command = [os.environ["PROGRAM"], "--listen", f"127.0.0.1:{PORT}", "--data", data]
    if files:
        command = ["sh", "-c", f'ulimit -n {files} && exec "$@"', "sh", *command]
    environment = {**os.environ, "STET_MEMORY": memory} if memory else None
    server = subprocess.Popen(command, env=environment, stdout=subprocess.PIPE, stderr=log)
    if not server.stdout.readline().startswith(b"listening"):
        server.kill()
        raise AssertionError("the server didn't start")
    return server


class Client:
    def __init__(self, address="127.0.0.1"):
        self.socket = socket.socket()
        self.socket.settimeout(60)
        # With a small buffer, a client that stops reading soon holds up the server's writes.
        self.socket.setsockopt(socket.SOL_SOCKET, socket.SO_RCVBUF, 4096)
        self.socket.bind((address, 0))
        self.socket.connect(("127.0.0.1", PORT))
        self.lines = self.socket.makefile()

    def send(self, line):
        self.socket.sendall(f"{line}\n".encode())

    def ask(self, line):
        """Returns the reply, without the news around it. A refusal fails the script."""
        self.send(line)
        reply = ""
        for each in self.lines:
            assert not each.startswith("no:"), (line, each)
            if not each.startswith("*"):
                reply += each
            if each.startswith("ok"):
                return reply
        raise AssertionError(f"no reply to {line}")

    def sit(self, line):
        """Opens or joins a market, and returns the line that resumes the seat."""
        return self.ask(line).split("send: ")[1].strip()
