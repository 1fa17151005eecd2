"""How the scripts beside this one start the built worker, and connect devices to it."""
import contextlib
import os
import socket
import subprocess

PORT = int(os.environ["PORT"])


@contextlib.contextmanager
def session(options, stdout=subprocess.PIPE):
    """Yields a worker that's listening, and kills it afterward. Its record is the file `record`."""
    open("record", "w").close()
    arguments = f"{options} run --listen 127.0.0.1:{PORT} --record record"
    worker = subprocess.Popen(
        [os.environ["PROGRAM"], *arguments.split()],
        stdout=stdout, stderr=subprocess.PIPE, text=True)
    try:
        assert "listening" in worker.stderr.readline()
        yield worker
    finally:
        worker.kill()
        worker.wait()


def join(player, no_delay=False):
    """Connects a device. With `no_delay`, TCP doesn't hold its short lines back to combine them."""
    device = socket.create_connection(("127.0.0.1", PORT), timeout=60)
    device.setsockopt(socket.IPPROTO_TCP, socket.TCP_NODELAY, no_delay)
    device.sendall(f"join {player}\n".encode())
    return device


def finish(device):
    """Disconnects, and waits until the worker has read everything."""
    device.shutdown(socket.SHUT_WR)
    assert device.recv(100) == b""
    device.close()
