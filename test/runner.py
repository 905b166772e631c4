"""Runs every function of a script whose name begins with test_, each in a new, empty folder."""
import importlib
import os
import pathlib
import sys
import tempfile
import unittest


def run_tests(script):
    # Importing the script also finds any test that's been added below its call of this.
    module = importlib.import_module(pathlib.Path(script).stem)
    tests = [case_for(test) for name, test in vars(module).items() if name.startswith("test_")]
    assert tests, f"{script} has no tests"
    result = unittest.TextTestRunner(verbosity=2).run(unittest.TestSuite(tests))
    sys.exit(0 if result.wasSuccessful() else 1)


def case_for(test):
    def enter_a_new_folder():
        folder = tempfile.TemporaryDirectory(dir=os.getcwd())
        case.addCleanup(folder.cleanup)
        case.addCleanup(os.chdir, os.getcwd())
        os.chdir(folder.name)

    case = unittest.FunctionTestCase(test, setUp=enter_a_new_folder)
    return case
